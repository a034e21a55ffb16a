import ./fitting { fitting_of }

// Why a fitting is refused, or nothing if it's accepted.
fn refusal_of(rows: [[Int; 5]]) -> Text {
  _ = Story.tell(fitting_of(rows)) catch e { return e.message }
  ""
}

fn named_in(message: Str) -> List<Sound> {
  Sound.all.filter(sound => message.contains(sound.title()))
}

test "in the first week she has to hear the buses, and nothing else" {
  (week_one, at_fault) = each(
    ([1, 94, 67, 61, 58], none),
    ([1, 95, 67, 61, 58], some(Sound.buses)),
    ([1, 95, 30, 24, 24], some(Sound.buses)),
    ([1, 94, 66, 61, 58], some(Sound.dog)),
    ([1, 94, 65, 24, 24], some(Sound.bell)),
    ([1, 94, 67, 60, 24], some(Sound.sparrows)),
    ([1, 94, 67, 61, 57], some(Sound.cups)),
  )
  message = refusal_of([week_one, [2, 44, 30, 24, 24], [7, 44, 30, 12, 20]])
  expect named_in(message) == Sound.all.filter(sound => sound == at_fault)
  expect message.contains("week 1") == (at_fault is not none)
}

test "she has to hear the whistle first in the last walk" {
  start = [1, 50, 85, 90, 95]
  expect refusal_of([start, [2, 44, 30, 21, 24], [7, 44, 30, 20, 20]]) == ""
  expect refusal_of([start, [2, 44, 30, 21, 24], [4, 44, 30, 20, 24], [7, 44, 30, 12, 20]])
    == "she hears the whistle in week 4, which is too soon. "
      + "Keep the high level above 20 dB until the last walk"
  expect refusal_of([start, [2, 44, 30, 21, 24], [7, 44, 30, 21, 20]])
    == "she has to hear the whistle in the last walk, and doesn't. "
      + "Lower the high level to 20 dB or less by then"
}

test "she has to hear every other sound before the last walk" {
  expect refusal_of([[1, 50, 85, 90, 95], [2, 44, 30, 24, 50], [7, 44, 30, 12, 20]])
    == "she has to hear the watering can before the last walk, and doesn't. "
      + "Lower the highest level to 49 dB or less by then"
}

test "they all have to settle before the last walk begins" {
  (last, at_fault) = each((3, some(Sound.buses)), (4, some(Sound.bell)), (5, none))
  message = refusal_of([[1, 50, 85, 90, 95], [2, 44, 30, 24, 24], [last, 44, 30, 12, 20]])
  expect named_in(message) == Sound.all.filter(sound => sound == at_fault)
  expect message.contains("settled") == (at_fault is not none)
}

test "an earlier check comes first, whichever sound it names" {
  start = [1, 50, 85, 90, 95]
  expect named_in(refusal_of([[1, 50, 85, 90, 56]])) == [:cups]
  expect named_in(refusal_of([start])) == [:whistle]
  expect named_in(refusal_of([start, [2, 50, 85, 20, 95], [3, 50, 85, 20, 95]])) == [:whistle]
  expect named_in(refusal_of([start, [2, 44, 30, 24, 95], [3, 44, 30, 20, 95]])) == [:cups]
}
