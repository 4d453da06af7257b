// Whose turn it is to shop.
import ../share/money { Money }

pub data Candidate { id: Text, balance: Money, has_drunk: Bool }

// It wouldn't be fair to ask someone who has never had a cup, and owes nothing.
fn Candidate.can_be_asked(self) -> Bool { @has_drunk or @balance < 0 }

pub fn furthest_behind(candidates: [Candidate]) -> Candidate? {
  claim (result is none) == candidates.all(it => not it.has_drunk and it.balance >= 0)

  // Nobody is sent shopping for coffee that only others drink.
  claim if result is some(chosen) {
    candidates.has(chosen) and (chosen.has_drunk or chosen.balance < 0)
  }

  // Of those who drink or owe, nobody is further behind.
  claim if result is some(chosen) {
    every other in candidates {
      if other.has_drunk or other.balance < 0 { chosen.balance <= other.balance }
    }
  }

  // Everyone is told who it is, so a tie turns on nothing but the order of the list.
  claim if result is some(chosen) {
    result == candidates.first_where(
      it => it.balance == chosen.balance and (it.has_drunk or it.balance < 0)
    )
  }

  candidates.filter(it => it.can_be_asked()).min_by(it => it.balance)
}
