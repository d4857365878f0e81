// A visit as clients see it.
import json { Json }
import ./state { Stamp, VisitRow }
import ./visit { Step }
import ./weights { Kit, Layout }

pub type Status = fit | measure | stuck | passed | stopped

table status_of(step: Step) -> Status {
  :fit(_, _)  => :fit
  :measure(_) => :measure
  :stuck(_)   => :stuck
  :passed     => :passed
  :stopped    => :stopped
}

pub data VisitSummary { id: Text, started: Stamp, status: Status }
pub VisitSummary is Json

pub fn summary(id: Str, row: VisitRow) -> VisitSummary {
  VisitSummary { id, started: row.started, status: status_of(row.visit.step) }
}

pub data VisitView {
  id: Text,
  machine: Text,
  started: Stamp,
  step: Int,
  status: Status,
  fitted: Layout,
  kit: Kit,
}

pub VisitView is Json

pub fn view(id: Str, row: VisitRow) -> VisitView {
  visit = row.visit
  VisitView {
    id,
    machine: row.machine,
    started: row.started,
    step: row.step_number,
    status: status_of(visit.step),
    fitted: visit.fitted,
    kit: visit.kit,
  }
}
