// Why surveys can be joined.
part of survey

proof fn keeps_everything(racked: RackedPanel, whole: Survey, first: Survey, others: [Survey]) {
  require whole.joins(first, others)
  require first.is_truthful(racked)
  require every other in others { other.is_truthful(racked) }
  claim whole.is_truthful(racked)
  claim every filling: Filling {
    every case: Case {
      if first.has(racked, filling, case)
          or any other in others { other.has(racked, filling, case) } {
        whole.has(racked, filling, case)
      }
    }
  }
}
