// All that the usual report shows. A plan has its own warnings, so these aren't among the findings.
import ./board { Board }
import ./findings { Findings }
import ./warnings { Advice }

pub data Diagnosis {
  found: read Findings,
  bridges: List<Advice>,  // with their alternatives, break by break
}

pub fn Diagnosis.of(traced: Board, found: Findings) -> Diagnosis {
  // No two nets' bare bridges touch.
  claim warnings.are_apart(result.bridges, traced)

  // The report warns of all copper, whether it reaches a pad or not.
  is_loose = List.filled(traced.shapes.size, false)
  candidates = warnings.candidates_in(found.breaks)
  Diagnosis { found, bridges: warnings.advise(candidates, traced, found.group_of, is_loose) }
}
