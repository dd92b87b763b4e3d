// Runs the trials on parallel workers, which share one ledger.
import cores
import ./study { Study }
import ./tally { Tally }
import ./trial { Spell }

// This many of the longest trials still have a number of seconds that fits in an Int.
pub type CellCount = Int where 1 <= it <= 1_000_000_000

// The runtime starts at most this many threads.
pub type WorkerCount = Int where 1 <= it <= 256

type Books { cells: CellCount, dealt: Int = 0, tally: Tally }
  claim 0 <= @dealt <= @cells

locked port Ledger = Books { deal, record, end_trial, totals }

// Returns the number of the next trial to run.
fn Books.deal(edit self) -> Int? {
  // Each trial is dealt once, and the workers stop only when all have been.
  claim if old @dealt == @cells {
    result is none and @dealt == old @dealt
  } else {
    result == old @dealt and @dealt == old @dealt + 1
  }

  if @dealt == @cells { return none }
  @dealt += 1
  @dealt - 1
}

fn Books.record(edit self, spell: Spell) { @tally.record(spell) }

fn Books.end_trial(edit self) { @tally.end_trial() }

fn Books.totals(self) -> Tally { @tally }

fn open_books(plan: Study, cells: CellCount) -> Books {
  Books { cells, tally: Tally.new(plan.mesh, plan.grid) }
}

pub fn run_trials(plan: Study, seed: Int, cells: CellCount, workers: WorkerCount) -> Tally {
  with Ledger = open_books(plan, cells) {
    cores.each(workers, _ => work(plan, seed))
    Ledger.totals()
  }
}

// Runs trials until there are none left.
fn work(plan: Study, seed: Int) {
  // A worker runs each trial that it's dealt, once, and no other.
  claim before run_trial(_, _, number) {
    last Ledger.deal returned dealt
      and dealt == number
      and run_trial.calls.size == Ledger.deal.calls.size - 1
  }

  claim last Ledger.deal returned none and run_trial.calls.size == Ledger.deal.calls.size - 1

  while Ledger.deal() is some(number) { run_trial(plan, seed, number) }
}

fn run_trial(plan: Study, seed: Int, number: Int) {
  enter(trial.drive(plan.mesh.links, plan.storms.draw_cell(plan.city, seed, number)))
}

fn enter(spells: [Spell]) {
  claim identical(Ledger.record.calls.map(call => call.args.spell), spells)
  claim Ledger.end_trial.calls.size == 1

  // If two workers' spells were interleaved, one cell would get the blame for the other's outage.
  atomic Ledger {
    for spell in spells { Ledger.record(spell) }
    Ledger.end_trial()
  }
}
