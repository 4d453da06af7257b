// Whose turn it is to shop.
import ../share/money { Money }

pub data Candidate { id: Text, balance: Money, has_drunk: Bool }

// It wouldn't be fair to ask someone who has never had a cup, and owes nothing.
fn Candidate.can_be_asked(self) -> Bool { @has_drunk or @balance < 0 }

pub fn furthest_behind(candidates: [Candidate]) -> Candidate? {
  claim (result is none) == candidates.all(it => not it.has_drunk and it.balance >= 0)
  claim if result is some(chosen) {
    candidates.has(chosen)
      and every other in candidates { not other.has_drunk or chosen.balance <= other.balance }
  }

  // Nobody is sent shopping while someone else owes more, or for coffee that only others drink.
  claim if result is some(chosen) {
    (chosen.has_drunk or chosen.balance < 0)
      and every other in candidates { other.balance >= 0 or chosen.balance <= other.balance }
  }

  // Everyone is told who it is, so a tie turns on nothing but the order of the list.
  claim if result is some(chosen) {
    result == candidates.first_where(
      it => it.balance == chosen.balance and (it.has_drunk or it.balance < 0)
    )
  }

  candidates.filter(it => it.can_be_asked()).min_by(it => it.balance)
}
