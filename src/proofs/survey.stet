// Why surveys can be joined, and why the distinct fillings are enough.
part of survey

proof fn keeps_everything(racked: RackedPanel, whole: Survey, first: Survey, others: [Survey]) {
  require whole.joins(first, others)
  require first.is_truthful(racked)
  require every other in others { other.is_truthful(racked) }
  claim whole.is_truthful(racked)
  claim every filling: Filling {
    every case: Case {
      if first.has(racked, filling, case)
          or any other in others { other.has(racked, filling, case) } {
        whole.has(racked, filling, case)
      }
    }
  }
}

// What the survey says of the case holds in every filling, and not just in those that were solved.
spec fn Survey.answers_for(self, racked: RackedPanel, case: Case) -> Bool {
  in_every_filling(racked.panel.racks(), filling => @envelope.shows(racked, filling, case))
    and (not @passes() or carries_case(racked, case))
}

proof fn stand_for_all(racked: RackedPanel, fillings: [Filling], survey: Survey, case: Case) {
  require every rack in racked.panel.racks() { rack < racked.levels.size }
  require in_every_filling(racked.panel.racks(), filling => {
    any listed in fillings {
      listed.loads_like(filling, racked.panel.racks(), racked.levels)
    }
  })

  require survey.is_truthful(racked), every listed in fillings { survey.has(racked, listed, case) }
  claim survey.answers_for(racked, case)

  prove every listed in fillings {
    every filling: Filling {
      if listed.loads_like(filling, racked.panel.racks(), racked.levels) {
        survey.envelope.shows(racked, filling, case)
          and (not survey.passes() or panel_carries(racked, filling, case))
      }
    }
  } by {
    have_same_feet(racked, listed, filling)
  }
}
