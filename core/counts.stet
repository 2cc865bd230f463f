// Counts by number, to be used again and again. Listing or clearing them visits only the numbers
// that were counted, however many there could be.

pub type Counts {
  totals: List<Int>,
  pub readonly numbers: List<Size>,  // Those with a count, in the order that they first got one.
}

// Each number has to be below `size`.
pub fn Counts.new(size: Size) -> Counts { Counts { totals: List.filled(size, 0), numbers: [] } }

pub fn Counts.count_of(self, number: Size) -> Int { @totals[number] }

// The amount has to be above 0.
pub fn Counts.add(edit self, number: Size, amount: Int) {
  edit total = @totals[number]
  if total == 0 { @numbers.push(number) }
  total += amount
}

pub fn Counts.add_all(edit self, amounts: Map<Size, Int>) {
  for number, amount in amounts { @add(number, amount) }
}

// Adds amounts to just the numbers that have a count, going through whichever are fewer.
pub fn Counts.add_to_listed(edit self, amounts: Map<Size, Int>) {
  if @numbers.size < amounts.size {
    for number in @numbers { @totals[number] += amounts.get(number) else 0 }
  } else {
    for number, amount in amounts {
      if @totals[number] > 0 { @totals[number] += amount }
    }
  }
}

pub fn Counts.clear(edit self) {
  for number in @numbers { @totals[number] = 0 }
  @numbers.clear()
}

// Makes a value from each number and its count, and clears them.
pub fn Counts.drain<T>(edit self, make: fn(Size, Int) -> T) -> List<T> {
  made = @numbers.map(number => make(number, replace(edit @totals[number], 0)))
  @numbers.clear()
  made
}
