// An index's calls as values, so that a test can make one again after it fails.

import ../../asteroid_index { Entry, Error, Index, Span }
import ./model { Change, apply }

pub type Call = change(Change) | checkpoint | get(u64) | scan(u64, u64) | give_up(Size)

pub type Outcome = done | scanned(List<Entry>) | lost(Span) | failed(Error)

pub fn attempt(edit index: Index, call: Call) -> Outcome {
  match call {
    :change(change) => apply(edit index, change)
    :checkpoint => index.checkpoint()
    :get(key) => _ = index.get(key)
    :scan(first, last) => return :scanned(index.scan(first, last))
    :give_up(block) => if index.give_up(block) is some(span) { return :lost(span) }
  } catch e {
    return :failed(e)
  }

  :done
}

// Makes a call, after any that its failures ask for, unless it's an insert on a full flash. `check`
// is shown each attempt at any of those calls.
pub fn get_through(edit index: Index, call: Call, check: fn(Index, Call, Outcome)) {
  var calls: List<Call> = [call]
  for _ in 0..1000 {
    next = calls.last() else return
    outcome = attempt(edit index, next)
    check(index, next, outcome)
    match outcome {
      :done | :scanned(_) | :lost(_) => _ = calls.pop()
      :failed(:damaged(block)) => calls.push(:give_up(block))
      :failed(:needs_checkpoint) => calls.push(:checkpoint)
      :failed(:full) if next is :change(:insert(_, _)) => return
      :failed(e) => panic("{e}")
    }
  }

  panic("the call never gets through")
}
