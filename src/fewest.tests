import ./focus { Plane }

// Each list is one patch's scores, by depth, and 50 is sharp.
fn keep(curves: List<List<u16>>, pinned: List<Size> = []) -> List<Size> {
  targets = focus.unnamed(List.filled_by(curves.size, patch => Size(patch)))
  planes(focus.stack_of(curves), targets, pinned)
}

test "features share a plane, even where it's the sharpest for neither" {
  expect keep([[90, 60, 10], [10, 60, 90]]) == [1]
  expect keep([[90, 10, 10], [10, 10, 90]]) == [0, 2]
}

test "where there's a choice, the sharpest plane is kept" {
  expect keep([[50, 90, 70, 50]]) == [1]
  expect keep([[60, 70, 60, 0, 0], [0, 0, 45, 90, 60]]) == [1, 3]
}

// No single swap improves [1, 3] either, whose total is 190 against 210. The swaps would stop there
// if they started from the last plane of each span.
test "where the swaps start decides which planes are kept" {
  expect keep([[90, 50, 10, 10], [10, 70, 50, 10], [10, 10, 70, 70]]) == [0, 2]
}

test "a pinned plane is kept, and serves the features that are clear in it" {
  expect keep([[50, 90, 70, 10]], pinned: [0]) == [0]
  expect keep([[50, 90, 70, 10]], pinned: [3, 3]) == [1, 3]
  expect keep([[90, 60, 10], [10, 60, 90]], pinned: [2]) == [0, 2]
}

test "a feature that's sharp nowhere needs no plane" {
  expect keep([[10, 49]]) == []
  expect keep([[]]) == []
}

test "another sharp run doesn't stand in for a feature's clear interval" {
  expect keep([[90, 10, 60], [10, 10, 90]]) == [0, 2]
}

test "naming a plane keeps one of its run, which needn't be that one" {
  stack = focus.stack_of([[50, 70, 10, 95, 55]])
  named = Target { patch: 0, depth: 0 }
  expect planes(stack, [named], []) == [1]
  expect planes(stack, [named, Target { patch: 0, depth: none }], []) == [1, 3]
}

type Score = u16 where it <= 100

// A search of every subset, which shares nothing with the code. A set of planes is a mask.
test "no smaller set of planes would do" (curves: List<[Score; 6]>, pins: List<Int>) {
  if curves.is_empty() { return }
  pinned = pins.first_items(2).map(pin => Size(pin.floor_mod(6)))
  serves = curves.map(curve => {
    peak = curve.find(curve.max() else panic("it has six scores")) else panic("it has its maximum")
    List.filled_by(6, at => curve[min(at, peak)..max(at, peak) + 1].all(score => score >= 50))
  })

  var enough = List<List<Size>>()
  for mask in 0..64 {
    subset = List.filled_by(6, at => Size(at)).filter(at => (mask >> at) & 1 == 1)
    if pinned.all(at => subset.has(at))
        and serves.all(row => not row.has(true) or subset.any(at => row[at])) {
      enough.push(subset)
    }
  }

  kept = keep(curves.map(curve => curve.map(score => u16(score))), pinned)
  expect enough.has(kept) and enough.all(subset => subset.size >= kept.size)
}

type Level = Int where 0 <= it < 12
type Spread = Int where 0 <= it < 8

// A feature's peak, how many planes are sharp on each side, and its scores above the threshold.
data Hill { peak: Level, before: Spread, after: Spread, margins: [Score; 12] }

fn Hill.is_clear(self, at: Int) -> Bool { @peak - @before <= at <= @peak + @after }

fn Hill.curve(self) -> List<u16> {
  List.filled_by(12, at => if @is_clear(at) { 50 + @margins[at] } else { u16(0) })
}

// Returns none unless the planes have each pinned one, and one from each clear interval.
fn total_of(kept: [Size], hills: [Hill], pinned: [Size]) -> Int? {
  if not pinned.all(at => kept.has(at)) { return none }
  var sum = 0
  for hill in hills {
    sum += try kept.filter(at => hill.is_clear(at)).map(at => hill.curve()[at]).max()
  }

  sum
}

test "no swap of one plane for another raises the total, and the features' order doesn't matter" (
  hills: List<Hill>,
  pins: List<Level>,
) {
  if hills.is_empty() { return }
  pinned = pins.first_items(2).map(pin => Size(pin))
  kept = keep(hills.map(hill => hill.curve()), pinned)
  expect keep(hills.reversed().map(hill => hill.curve()), pinned) == kept

  reached = total_of(kept, hills, pinned) else panic("the kept planes are enough")
  for i in 0..kept.size {
    for at in 0..12 {
      var swapped = copy kept
      swapped[i] = at
      if total_of(swapped, hills, pinned) is some(other) { expect other <= reached }
    }
  }
}
