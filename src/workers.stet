// Runs the trials on parallel workers, which share one ledger.
import cores
import ./gauge
import ./study { Study }
import ./tally { Tally }
import ./trial

// This many of the longest trials still have a number of seconds that fits in an Int.
pub type CellCount = Int where 1 <= it <= 1_000_000_000

// The runtime starts at most this many threads.
pub type WorkerCount = Int where 1 <= it <= 256

// Only one worker at a time can use these, so each counts its trial first and brings just the sums.
type Books { cells: CellCount, dealt: Int = 0, tally: Tally }
  claim 0 <= @dealt <= @cells
  claim every method { @cells == old @cells }
  claim every method {
    @tally.pairs.map(counts => counts.pair) == (old @tally).pairs.map(counts => counts.pair)
  }
  claim every method except [deal] { @dealt == old @dealt }
  claim every method except [record] { identical(@tally, old @tally) }

locked port Ledger = Books { deal, record, totals }

// Returns the number of the next trial to run.
fn Books.deal(edit self) -> Int? {
  // Each trial is dealt once, and the workers stop only when all have been.
  claim if old @dealt == @cells {
    result is none and @dealt == old @dealt
  } else {
    result == old @dealt and @dealt == old @dealt + 1
  }

  if @dealt == @cells { return none }
  @dealt += 1
  @dealt - 1
}

fn Books.record(edit self, counted: Tally) {
  // However the workers take turns, the tally has each recorded second once, and no others.
  claim identical(@tally.spells, old @tally.spells + counted.spells)
  claim @tally.trials == old @tally.trials + counted.trials

  @tally.add(counted)
}

fn Books.totals(self) -> Tally {
  claim identical(result, @tally)

  @tally
}

fn open_books(plan: Study, cells: CellCount) -> Books {
  claim result.cells == cells and result.dealt == 0
  claim identical(result.tally, Tally.new(plan.mesh))

  Books { cells, tally: Tally.new(plan.mesh) }
}

// Returns the totals of trials 0 to `cells - 1`. A proof can't follow the ledger from one thread to
// the next, so that's claimed in parts: here, of `work` and `run_trial`, and of the Books.
pub fn run_trials(plan: Study, seed: Int, cells: CellCount, workers: WorkerCount) -> Tally {
  // Every worker is started, on this study and seed, and only they write in the books.
  claim before open_books(given, count) { identical(given, plan) and count == cells }
  claim before work(given, chosen) { identical(given, plan) and chosen == seed }
  claim open_books.calls.size == 1 and work.calls.size == workers
  claim never uses Books.deal except [work]
  claim never uses Books.record except [work]

  // The result is what the books held once they had all finished.
  claim before Books.totals(_) { work.calls.size == workers }
  claim last Books.totals(_) returned totals and identical(totals, result)
  claim result.trials == cells

  totals = with Ledger = open_books(plan, cells) {
    cores.each(workers, _ => work(plan, seed))
    Ledger.totals()
  }

  if totals.trials != cells { panic("each trial is entered once") }
  totals
}

// Runs trials until there are none left.
fn work(plan: Study, seed: Int) {
  // A worker runs each trial that it's dealt, once, and no other.
  claim before run_trial(given, chosen, number) {
    last Ledger.deal returned dealt
      and dealt == number
      and identical(given, plan)
      and chosen == seed
      and run_trial.calls.size == Ledger.deal.calls.size - 1
  }

  claim last Ledger.deal returned none and run_trial.calls.size == Ledger.deal.calls.size - 1
  claim never uses Ledger except [Ledger.deal, run_trial]

  while Ledger.deal() is some(number) { run_trial(plan, seed, number) }
}

fn run_trial(plan: Study, seed: Int, number: Int) {
  // It records the tally of this trial's own cell, once, and takes no other trial's number.
  claim before Ledger.record(counted) {
    own = plan.storms.draw_cell(plan.circle, seed, number)
    spells = trial.drive(plan.mesh.links, own)
    identical(
      counted,
      Tally.of_trial(plan.mesh, plan.grid, own, spells, gauge.read(plan.rate, plan.circle, own)),
    )
  }

  claim Ledger.record.calls.size == 1
  claim never uses Ledger.deal

  cell = plan.storms.draw_cell(plan.circle, seed, number)
  reading = gauge.read(plan.rate, plan.circle, cell)
  spells = trial.drive(plan.mesh.links, cell)
  Ledger.record(Tally.of_trial(plan.mesh, plan.grid, cell, spells, reading))
}
