// Signing up, logging in and logging out.
import error
import settings { Given }
import sha256
import server/account
import server/http { Anyone, NoLimit, Request, Response, SignedIn }
import server/members
import server/rate
import server/verbs { Verbs }
import ./state { database }

// What someone has to send in order to sign up, if the operator has set anything.
pub type JoinKey { secret: settings.Secret? }

pub fn JoinKey.from_settings() -> JoinKey { JoinKey { secret: settings.secret("JOIN_KEY") } }

fn JoinKey.admits(self, sent: Str?) -> Bool {
  claim result
    == (@secret is none
      or (@secret is some(key) and sent is some(text) and text.bytes == key.expose().bytes))

  key = @secret else return true
  sent is some(text) and sha256.constant_time_eq(text.bytes, key.expose().bytes)
}

// For each address. This is as many as the sign-ups that server/members allows it.
const wrong_keys = rate.Rate { name: "wrong_join_keys", n: 600, per: 1h, burst: 600 }

pub fn add_routes(edit router: http.Router<Text>) {
  router.write("POST /logout", log_out)

  // These hash a password, so they get a longer time limit.
  router.with(members.slow, group => {
    group.write("POST /join", join)
    group.write("POST /login", log_in)
  })
}

// A guess is charged before it's compared, or else one that's over the limit would still be told
// whether it was right.
fn check_join_key(request: Request) {
  key = Given<JoinKey>.get()
  if key.secret is none { return }

  address = "{request.source()}"
  guess =
    rate.try_charge(wrong_keys, address, 1) else fail rate.over_limit_error(wrong_keys, address)
  sent = account.text_if_sent(request, "key") catch _ { none }
  if not key.admits(sent) {
    rate.commit(guess)
    fail error.forbidden("Signing up needs this server's join key.", code: "bad_key")
  }

  rate.refund(wrong_keys, guess)
}

// server/members limits the rate of these two itself.
fn join(_: Anyone<NoLimit>, request: Request) -> Response {
  claim before members.sign_up_by_name(_, _) { check_join_key returned _ }

  check_join_key(request)

  // This server sends no mail, so it couldn't confirm an address, and a curator can't add a member
  // whose address is unconfirmed.
  is_address = account.text_in(request, "name").contains("@")
  error.check(not is_address, "A name can't have an @.", code: "bad_name")
  members.sign_up_by_name(request, database)
}

fn log_in(_: Anyone<NoLimit>, request: Request) -> Response {
  members.log_in_by_name(request, database)
}

fn log_out(caller: SignedIn<Text>, request: Request) -> Response {
  members.log_out(request, caller, database)
}
