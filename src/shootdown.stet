// Takes a batch to the cores that might hold its space's entries.
import ./addresses { Space }
import ./batch { Batch }
import ./core { Core, are_in_step }
import ./holders { Holders, is_ascending }
import ./reports { Interrupt, Shootdown }

// Has each of the space's holders do the batch's work or put it off, and reports which did what.
pub inline fn shoot_down(
  edit cores: [Core],
  edit holders: Holders,
  from: Int,
  space: Space,
  batch: Batch,
) -> Shootdown {
  proved require are_in_step(cores, holders)
  claim are_in_step(cores, holders) and cores.size == old cores.size
  claim every other, now in cores {
    if (old holders).has(space, other) {
      now.has_taken(batch, (old cores)[other], other == from)
    } else {
      identical(now, (old cores)[other])
    }
  }

  var shootdown = Shootdown {}
  targets = holders.of(space)
  count = targets.count()
  var next = 0
  while targets.first_from(next) is some(holder) {
    decreases cores.size - next
    invariant are_in_step(cores, holders) and cores.size == old cores.size

    // The holders that have been reached have taken the batch, and no other core has changed.
    invariant every other, now in cores {
      if other < next and targets.has(other) {
        now.has_taken(batch, (old cores)[other], other == from)
      } else {
        identical(now, (old cores)[other])
      }
    }

    // The report lists the busy ones among them, in order.
    invariant is_ascending(shootdown.interrupts.map(sent => sent.to))
    invariant every sent in shootdown.interrupts {
      sent == Interrupt { from, to: sent.to, space, work: batch.work } and 0 <= sent.to < next
    }

    invariant every other in 0..cores.size {
      (any sent in shootdown.interrupts { sent.to == other })
        == (other < next and targets.has(other) and other != from and (old cores)[other].is_busy())
    }

    invariant shootdown.local_work
      == if from < next and targets.has(from) and (old cores)[from].is_busy() {
        batch.work
      } else {
        :nothing
      }

    next = holder + 1
    edit target = cores[holder]
    if not target.is_busy() {
      target.put_off(batch)
      if shootdown.deferred.is_empty() { shootdown.deferred.reserve(count) }
      shootdown.deferred.push(holder)
    } else if holder == from {
      target.apply(batch, edit holders)
      shootdown.local_work = batch.work
    } else {
      target.interrupt(batch, edit holders)
      if shootdown.interrupts.is_empty() { shootdown.interrupts.reserve(count) }
      shootdown.interrupts.push(Interrupt { from, to: holder, space, work: batch.work })
    }
  }

  shootdown
}
