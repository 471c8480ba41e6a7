// Why surveys can be joined.
part of survey

proof fn keeps_everything(
  floor: Floor,
  panel: Panel,
  levels: [Int],
  whole: Survey,
  first: Survey,
  others: [Survey],
) {
  require whole.joins(first, others)
  require first.is_truthful(floor, panel, levels)
  require every other in others { other.is_truthful(floor, panel, levels) }
  claim whole.is_truthful(floor, panel, levels)
  claim every filling: Filling {
    every case: Case {
      if first.has(floor, panel, levels, filling, case)
          or any other in others { other.has(floor, panel, levels, filling, case) } {
        whole.has(floor, panel, levels, filling, case)
      }
    }
  }
}
