import ./jins { Example }
import ./maqam

fn sample() -> Phrase { Phrase.walk([1044, 0, 342, 204, 342, 490]) }

test "the list has each note that's beyond the tolerance, once, from low to high" {
  expect pitches_to_retune(sample(), :twelve, 0) == [204, 342, 490, 1044]
  expect pitches_to_retune(sample(), :twenty_four, 6) == [342, 490]
  expect pitches_to_retune(sample(), :twelve, 50).is_empty()
  expect pitches_to_retune(Phrase.walk([]), :twelve, 0).is_empty()
}

test "a note that's exactly at the tolerance is left alone, whether it's high or low" {
  expect pitches_to_retune(sample(), :twelve, 9) == [342, 490, 1044]
  expect pitches_to_retune(sample(), :twelve, 10) == [342, 1044]
  expect pitches_to_retune(sample(), :twelve, 42) == [1044]
}

test "after retuning, listed notes are exact and the rest are still on their keys" {
  expect after_retuning(sample(), :twelve, 10).pitches() == [1044, 0, 342, 200, 342, 500]
}

// Each row's key, and the pitch that it's given.
fn rows(pitches: List<Int>, tolerance: Tolerance) -> List<(Int, Int)> {
  retuning_list(Phrase.walk(pitches), :twelve, tolerance).map(change => (change.key, change.pitch))
}

test rows {
  [], 0                    => []
  [342, 0, 342], 10        => [(300, 342)]
  [370, 420], 30           => []
  [370, 420], 25           => [(300, 370)]
  [430, 380], 25           => [(500, 430)]
  [430, 370], 25           => [(400, 370), (500, 430)]
  [370, 430, 530], 25      => [(300, 370), (400, 430), (500, 530)]
  [200, 300, 345, 430], 25 => [(400, 345), (500, 430)]
  [0, 50, 100, 150], 25    => [(-100, 50), (200, 150)]
  [300, 345, 455, 500], 25 => [(400, 345), (600, 455)]
}

test "in an example tuning, the keys stay in order and none is turned by a whole semitone" {
  scale = each(maqam.pairings).scale(each(Example.all))
  for start in 0..100 {
    for tolerance in 0..=50 {
      changes = retuning_list(Phrase.in_scale(scale, start), :twelve, tolerance)
      expect changes.all(change => (change.pitch - change.key).abs() < 100)
      keys = scale.pitches(start).map(pitch => key_for(pitch, :twelve, changes))
      expect keys.sorted() == keys
    }
  }
}

test "a key is crowded by two different notes, and not by one that's repeated" {
  expect crowded_keys(sample(), :twelve).is_empty()
  expect crowded_keys(Phrase.walk([440, 0, 360, 440]), :twelve) == [400]
  expect crowded_keys(Phrase.walk([440, 0, 360, 440]), :twenty_four).is_empty()
}

test "crowded keys come once each, from low to high, and a tie crowds the lower key" {
  expect crowded_keys(Phrase.walk([450, 400, 351, 350, -100, -50]), :twelve) == [-100, 400]
  expect crowded_keys(Phrase.walk([]), :twelve).is_empty()
}
