// All that the usual report shows. A plan has its own warnings, so these aren't among the findings.
import ./board { Board, ShapeId }
import ./findings { Findings }
import ./routes { Route }
import ./warnings { Advice }

pub data Diagnosis {
  found: read Findings,
  bridges: List<Advice>,  // with their alternatives, break by break
}

pub fn Diagnosis.of(traced: Board, found: Findings) -> Diagnosis {
  claim identical(result.found, found)

  // It has every bridge and every alternative, under its net.
  claim every fault in found.breaks {
    every bridge in fault.bridges {
      every route: Route {
        if bridge.route == route or bridge.alternative == route {
          any advice in result.bridges {
            advice.candidate.net == fault.net and advice.candidate.route == route
          }
        }
      }
    }
  }

  // Each is warned of just the copper in its way.
  claim every advice in result.bridges {
    every shape: ShapeId {
      warnings.warns_of(advice.warning, shape) == advice.candidate.route.obstacles.has(shape)
    }
  }

  // No two nets' bare bridges touch.
  claim warnings.are_apart(result.bridges, traced)

  // The report warns of all copper, whether it reaches a pad or not.
  is_loose = List.filled(traced.shapes.size, false)
  candidates = warnings.candidates_in(found.breaks)
  Diagnosis { found, bridges: warnings.advise(candidates, traced, found.group_of, is_loose) }
}
