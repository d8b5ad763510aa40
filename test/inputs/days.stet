// The days that the timing programs convert.
import random

// Days from `first` to `last`, in no order, so that no batch can reuse its last month or year.
pub fn scattered_days(edit rng: random.Rng, count: Int, first: Int, last: Int) -> List<i32> {
  List.filled_by(count, _ => i32(first + rng.below(last - first + 1)))
}
