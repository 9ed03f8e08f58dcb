import json
import tasks
import server/scenarios { Reply, anonymous, count_files_containing, start }
import ./lab { is_refused, sign_up, with_server }
import ./main

fn with_key(scene: fn()) {
  scenarios.run(main.main, settings: ["JOIN_KEY=open-sesame"], scene)
}

// `key` is JSON, so that it may be of any type.
fn try_join(name: Str, key: Str?) -> Reply {
  fields = json.object().put("name", name).put("password", "{name} password").finish()
  body = if key is some(sent) { fields.replace("}", `,"key":` + sent + "}") } else { fields }
  anonymous().post("/join", body)
}

fn try_login(name: Str) -> Reply {
  anonymous().post("/login", "name={name}&password={name}+password", :form)
}

const right = `"open-sesame"`

test "once there's a join key, signing up needs it, and logging in doesn't" with scenarios {
  with_server(() => {
    _ = sign_up("ann")
    start(["JOIN_KEY=open-sesame"])
    expect try_login("ann").status() == 200

    refusal = try_join("bob", none)
    expect is_refused(refusal, 403, "bad_key")
    for name in ["bob", "ann"] {
      for reply in [try_join(name, none), try_join(name, `"open-sesam"`)] {
        expect reply.status() == 403 and reply.body == refusal.body
      }
    }

    expect try_login("bob").status() == 401
    joined = try_join("bob", right)
    expect joined.status() == 200 and not joined.text_at("token").is_empty()
    expect try_login("bob").status() == 200
  })
}

test "only the key's exact text will do, and it's checked before the name" with scenarios {
  with_key(() => {
    near = [`""`, `"Open-sesame"`, `"open-sesame "`, `"open-sesame\u0000"`, `"open-sesames"`]
    for key in near { expect is_refused(try_join("bob", key), 403, "bad_key") }
    for key in ["null", "true", "0", `["open-sesame"]`] {
      expect is_refused(try_join("bob", key), 403, "bad_key")
    }

    for body in ["", `{`, `{}`] {
      expect is_refused(anonymous().post("/join", body), 403, "bad_key")
    }

    expect is_refused(try_join("bob@lab", none), 403, "bad_key")
    expect is_refused(try_join("bob@lab", right), 400, "bad_name")

    form = "name=bob&password=bob+password"
    expect is_refused(anonymous().post("/join?key=open-sesame", form, :form), 403, "bad_key")
    expect anonymous().post("/join", "{form}&key=open-sesame", :form).status() == 200
  })
}

test "with no join key or an empty one, anyone signs up, whatever key they send" with scenarios {
  with_server(() => {
    if each(false, true) { start(["JOIN_KEY="]) }
    expect [try_join("ann", none), try_join("bob", `"a"`), try_join("cy", "0")].all(
      r => r.status() == 200
    )
  })
}

test "an address that has made too many wrong guesses can't tell a right one" with scenarios {
  set_time_limit(2m)
  with_key(() => {
    expect try_join("ann", right).status() == 200
    statuses = tasks.map_index(610, i => try_join("bob", `"` + "{i}" + `"`).status())
    expect statuses.count(status => status == 403) == 600
    expect statuses.count(status => status == 429) == 10
    expect try_join("bob", right).status() == 429
    expect try_login("ann").status() == 200

    _ = tasks.sleep(1m)
    expect try_join("bob", right).status() == 200
  })
}

test "the join key is never logged, saved or sent back" with scenarios {
  with_server(() => {
    began = scenarios.checkpoint()
    start(["JOIN_KEY=open-sesame"])
    retried = anonymous().with_header("idempotency-key", "k")
    replies = [
      try_join("ann", right),
      try_join("ann", right),
      try_join("bob", `"open-sesame!"`),
      try_join("bob@lab", right),
      retried.post("/join", "name=cy&password=cy+password&key=open-sesame", :form),
      retried.post("/join", "name=di&password=a&key=open-sesame", :form),
    ]
    expect replies.all(reply => not reply.body.contains("sesame"))
    expect not began.log_lines().is_empty() and not began.was_logged("sesame")
    expect count_files_containing("sesame") == 0
  })
}
