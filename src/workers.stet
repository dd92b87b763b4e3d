// Runs the trials on parallel workers, which share one ledger.
import cores
import ./study { Study }
import ./tally { Tally }
import ./trial { Spell }

// This many of the longest trials still have a number of seconds that fits in an Int.
pub type CellCount = Int where 1 <= it <= 1_000_000_000

// The runtime starts at most this many threads.
pub type WorkerCount = Int where 1 <= it <= 256

type Books {
  cells: CellCount,
  dealt: Int = 0,
  tally: Tally,
  recorded: ProofOnly<List<Spell>> = proof_only([]),
}
  claim 0 <= @dealt <= @cells

  // However the workers take turns, the tally has each recorded second once, and no others.
  claim @tally.is_sum_of(@recorded)

  claim every method { @cells == old @cells }
  claim every method {
    @tally.pairs.map(counts => counts.pair) == (old @tally).pairs.map(counts => counts.pair)
  }
  claim every method except [deal] { @dealt == old @dealt }
  claim every method except [record] { identical(@recorded, old @recorded) }

locked port Ledger = Books { deal, record, end_trial, totals }

// Returns the number of the next trial to run.
fn Books.deal(edit self) -> Int? {
  // Each trial is dealt once, and the workers stop only when all have been.
  claim if old @dealt == @cells {
    result is none and @dealt == old @dealt
  } else {
    result == old @dealt and @dealt == old @dealt + 1
  }

  if @dealt == @cells { return none }
  @dealt += 1
  @dealt - 1
}

fn Books.record(edit self, spell: Spell) {
  claim identical(@recorded, old @recorded + [spell])

  @tally.record(spell)
  @recorded = proof_only(@recorded + [spell])
}

fn Books.end_trial(edit self) {
  claim @tally.trials == old @tally.trials + 1

  @tally.end_trial()
}

fn Books.totals(self) -> Tally {
  claim identical(result, @tally)

  @tally
}

fn open_books(plan: Study, cells: CellCount) -> Books {
  claim result.cells == cells and result.dealt == 0 and result.recorded.size == 0
  claim identical(result.tally, Tally.new(plan.mesh, plan.grid))

  Books { cells, tally: Tally.new(plan.mesh, plan.grid) }
}

// Returns the totals of trials 0 to `cells - 1`. A proof can't follow the ledger from one thread to
// the next, so that's claimed in parts: here, of `work` and `run_trial`, and of the Books.
pub fn run_trials(plan: Study, seed: Int, cells: CellCount, workers: WorkerCount) -> Tally {
  // Every worker is started, on this study and seed, and only they write in the books.
  claim before open_books(given, count) { identical(given, plan) and count == cells }
  claim before work(given, chosen) { identical(given, plan) and chosen == seed }
  claim open_books.calls.size == 1 and work.calls.size == workers
  claim never uses Books.deal except [work]
  claim never uses Books.record except [work]
  claim never uses Books.end_trial except [work]

  // The result is what the books held once they had all finished.
  claim before Books.totals(_) { work.calls.size == workers }
  claim last Books.totals(_) returned totals and identical(totals, result)
  claim result.trials == cells

  totals = with Ledger = open_books(plan, cells) {
    cores.each(workers, _ => work(plan, seed))
    Ledger.totals()
  }

  if totals.trials != cells { panic("each trial is entered once") }
  totals
}

// Runs trials until there are none left.
fn work(plan: Study, seed: Int) {
  // A worker runs each trial that it's dealt, once, and no other.
  claim before run_trial(given, chosen, number) {
    last Ledger.deal returned dealt
      and dealt == number
      and identical(given, plan)
      and chosen == seed
      and run_trial.calls.size == Ledger.deal.calls.size - 1
  }

  claim last Ledger.deal returned none and run_trial.calls.size == Ledger.deal.calls.size - 1
  claim never uses Ledger except [Ledger.deal, run_trial]

  while Ledger.deal() is some(number) { run_trial(plan, seed, number) }
}

fn run_trial(plan: Study, seed: Int, number: Int) {
  // It records the spells of this trial's own cell, each once, and takes no other trial's number.
  claim identical(
    Ledger.record.calls.map(call => call.args.spell),
    trial.drive(plan.mesh.links, plan.storms.draw_cell(plan.city, seed, number)),
  )
  claim Ledger.end_trial.calls.size == 1
  claim never uses Ledger.deal

  enter(trial.drive(plan.mesh.links, plan.storms.draw_cell(plan.city, seed, number)))
}

fn enter(spells: [Spell]) {
  claim identical(Ledger.record.calls.map(call => call.args.spell), spells)
  claim Ledger.end_trial.calls.size == 1
  claim before Ledger.end_trial() { Ledger.record.calls.size == spells.size }

  // If two workers' spells were interleaved, one cell would get the blame for the other's outage.
  atomic Ledger {
    for spell in spells { Ledger.record(spell) }
    Ledger.end_trial()
  }
}
