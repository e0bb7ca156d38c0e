// A value for every two options, which is the same whichever is named first.
import ./plan { OptionId, Pair }

pub type PairTable<T> { rows: List<List<T>> }
  claim every row in @rows { row.size == @rows.size }
  claim every first in 0..@rows.size {
    every second in 0..@rows.size { identical(@rows[first][second], @rows[second][first]) }
  }

pub spec fn PairTable.covers(self, pair: Pair) -> Bool {
  pair.first < @rows.size and pair.second < @rows.size
}

pub spec fn is_marked(table: PairTable<Bool>, pair: Pair) -> Bool {
  table.covers(pair) and table.rows[pair.first][pair.second]
}

pub fn PairTable.new<T: Plain + Copy>(option_count: Size, initial: T) -> PairTable<T> {
  PairTable { rows: List.filled(option_count, List.filled(option_count, initial)) }
}

pub fn PairTable.get(self, pair: Pair) -> read T { @rows[pair.first][pair.second] }

pub fn PairTable.set<T: Plain + Copy>(edit self, pair: Pair, value: T) {
  @rows[pair.first][pair.second] = value
  @rows[pair.second][pair.first] = value
}
