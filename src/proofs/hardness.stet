// Why taking turns lists every night once.
part of hardness

spec fn lists_taken(order: [NightNumber], is_taken: [Bool]) -> Bool {
  (every number in order { number < is_taken.size }) and every number in 0..is_taken.size {
    order.map(each => Int(each)).count_of(number) == Int(is_taken[number])
  }
}

proof fn range_has_each_once(count: Int, number: Int) {
  require 0 <= count
  decreases count
  claim range_list(0, count).count_of(number) == Int(0 <= number < count)

  if count > 0 { range_has_each_once(count - 1, number) }
}

proof fn has_each_once(numbers: [Int], count: Int) {
  require 0 <= count, every number in numbers { 0 <= number < count }
  require every number in 0..count { numbers.count_of(number) == 1 }
  claim is_permutation(numbers, range_list(0, count))

  prove every number in numbers + range_list(0, count) {
    numbers.count_of(number) == range_list(0, count).count_of(number)
  } by {
    range_has_each_once(count, number)
  }
}
