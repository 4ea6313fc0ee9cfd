// A curve's points, which aren't stored, but worked out from its sweeps and their shifts.
part of master_curve

// A measured point, moved by its sweep's two shifts. `temperature` says which sweep it's from.
pub data ReducedPoint {
  log_frequency: Decades,
  log_modulus: Decades,
  log_loss: Decades?,
  temperature: Celsius,
}

pub ReducedPoint is Json { writes_null = true }

// Whether its loss is exactly as far from its storage as was measured, or neither has a loss.
spec fn has_ratio_of(reduced: ReducedPoint, measured: Point) -> Bool {
  match measured.log_loss {
    some(loss) => reduced.log_loss is some(moved)
      and moved.units - reduced.log_modulus.units == loss.units - measured.log_modulus.units
    none => reduced.log_loss is none
  }
}

// Whether these are every point of every sweep, from the lowest reduced frequency to the highest.
pub spec fn MasterCurve.has_just_these_points(self, points: [ReducedPoint]) -> Bool {
  points.size == @placed.sum(each => each.sweep.points.size)
    and (every i in 1..points.size { points[i - 1].log_frequency <= points[i].log_frequency })
    and every each in @placed {
      every point in each.sweep.points {
        any reduced in points {
          reduced.log_frequency.units == point.log_frequency.units + each.log_shift.units
            and reduced.log_modulus.units == point.log_modulus.units + each.log_vertical_shift.units
            and has_ratio_of(reduced, point)
            and reduced.temperature == each.sweep.temperature
        }
      }
    }
}

pub fn MasterCurve.points(self) -> List<ReducedPoint> {
  claim @has_just_these_points(result)

  var points = List<ReducedPoint>()
  for each in @placed {
    for point in each.sweep.points {
      points.push(ReducedPoint {
        log_frequency: point.log_frequency + each.log_shift,
        log_modulus: point.log_modulus + each.log_vertical_shift,
        log_loss: point.log_loss.map(loss => loss + each.log_vertical_shift),
        temperature: each.sweep.temperature,
      })
    }
  }

  points.sort_by(point => point.log_frequency)
  points
}
