// The letters by which the student knows the deposits. They go by discovery, so that they say
// nothing of the real order.
import ./order { DepositId }

pub type Lettering { pub readonly deposits: List<DepositId> }
  // No deposit has two letters.
  claim every later in 0..@deposits.size {
    every earlier in 0..later { @deposits[earlier] != @deposits[later] }
  }

pub fn Lettering.new() -> Lettering { Lettering { deposits: [] } }

// Gives the deposit the next letter, unless it has one.
pub fn Lettering.add(edit self, deposit: DepositId) { @deposits.push_unique(deposit) }

pub fn Lettering.letter(self, deposit: DepositId) -> Char {
  Char(u8('A' + (@deposits.find(deposit) else panic("only lettered deposits are shown"))))
}

// The letter may be in either case.
pub fn Lettering.deposit(self, letter: Char) -> DepositId? {
  @deposits.get(Int(letter.lower_ascii()) - 'a')
}
