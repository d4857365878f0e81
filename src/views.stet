// A visit as clients see it.
import json { Json }
import ./guide { DeadEnd, Purpose, Verdict }
import ./reading { Reading }
import ./state { Stamp, VisitRow }
import ./visit { Run, Step }
import ./weights { Instruction, Kit, Layout, Lost, Places }
import ./wording

pub type Status = fit | measure | stuck | passed | stopped

table status_of(step: Step) -> Status {
  :fit(_, _)  => :fit
  :measure(_) => :measure
  :stuck(_)   => :stuck
  :passed     => :passed
  :stopped    => :stopped
}

pub data VisitSummary { id: Text, started: Stamp, status: Status }
pub VisitSummary is Json

pub fn summary(id: Str, row: VisitRow) -> VisitSummary {
  VisitSummary { id, started: row.started, status: status_of(row.visit.step) }
}

pub type PurposeView = baseline | trial | correction | undo

table purpose_view(purpose: Purpose) -> PurposeView {
  :baseline   => :baseline
  :trial(_)   => :trial
  :correction => :correction
  :undo       => :undo
}

pub data RunView {
  purpose: PurposeView,
  fitted: Layout,
  reading: Reading,
  first_sent: Reading?,
  verdict: Verdict,
}

fn run_view(run: Run) -> RunView {
  RunView {
    purpose: purpose_view(run.purpose),
    fitted: run.sample.fitted,
    reading: run.sample.reading,
    first_sent: run.first_sent,
    verdict: run.verdict,
  }
}

pub data VisitView {
  id: Text,
  machine: Text,
  started: Stamp,
  step: Int,
  status: Status,
  say: Text,
  purpose: PurposeView?,
  instruction: Instruction?,
  dead_end: DeadEnd?,
  fitted: Layout,
  blocked: Places,
  kit: Kit,
  lost: Lost,
  runs: List<RunView>,
}

pub VisitView is Json

pub fn view(id: Str, row: VisitRow) -> VisitView {
  claim result.instruction == row.visit.instruction() and result.fitted == row.visit.fitted
  claim result.say == wording.say(row.visit)
  claim result.step == row.step_number and result.kit == row.visit.kit
  claim result.blocked == row.visit.blocked and result.lost == row.visit.lost
  claim (result.status is :fit) == (result.instruction is not none)
  claim (result.status is :passed) == (row.visit.step is :passed)

  visit = row.visit
  VisitView {
    id,
    machine: row.machine,
    started: row.started,
    step: row.step_number,
    status: status_of(visit.step),
    say: wording.say(visit),
    purpose: if visit.step is :fit(purpose, _) | :measure(purpose) {
      purpose_view(purpose)
    } else {
      none
    },
    instruction: visit.instruction(),
    dead_end: if visit.step is :stuck(why) { why } else { none },
    fitted: visit.fitted,
    blocked: visit.blocked,
    kit: visit.kit,
    lost: visit.lost,
    runs: visit.runs.map(run => run_view(run)),
  }
}
