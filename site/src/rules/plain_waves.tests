// Joining a wave, moving one and fitting other flights around it, compared with the plain model.
import ./aircraft { Model }
import ./clock { Wave }
import ./generators { any_airline }
import ./plain_legs { Leg, bounds, legs_of, replaced, settled }
import ./plane { Plane }
import ./scheduling
import ./waves

fn rewaved(plane: Plane, from: Int, to: Int) -> List<Leg>? {
  settled(legs_of(plane).map(leg => if leg.wave == from { Leg { ..leg, wave: to } } else { leg }))
}

test "any flight joins any wave just if it fits, and the others only give way" (seed: u32) {
  plan = any_airline(seed)
  for plane in plan.planes {
    for at, leg in legs_of(plane) {
      for wave in plan.waves {
        expect scheduling.joined(plane, at, wave).map(it => legs_of(it))
          == settled(replaced(legs_of(plane), at, Leg { ..leg, wave: Int(wave) }))
      }
    }
  }
}

test "any loose flight goes as far as it can without pushing one in a wave" (seed: u32, steps: i8) {
  for plane in any_airline(seed).planes {
    for at, leg in legs_of(plane) {
      if leg.wave is not none { continue }
      (low, high) = bounds(legs_of(plane), at)
      held = (leg.departs + 5 * Int(steps)).clamp(low, high)
      expect legs_of(scheduling.moved(plane, at, 5 * Int(steps)))
        == settled(replaced(legs_of(plane), at, Leg { ..leg, held }))
    }
  }
}

test "any wave goes to the nearest time that it can have, and just the planes that stop it are named" (
  seed: u32,
  steps: i8,
) {
  plan = any_airline(seed)
  for at, wave in plan.waves {
    first = if at == 0 { 6 * 60 } else { plan.waves[at - 1] + 30 }
    last = plan.waves.get(at + 1).map(next => next - 30) else (23 * 60)
    wanted = wave + 5 * Int(steps)
    time = range_of(first, last)
        .filter(it => plan.planes.all(plane => rewaved(plane, wave, it) is not none))
        .min_by(it => (it - wanted).abs())
      else panic("it can stay where it is")
    move = waves.moved(plan, :wave(at), 5 * Int(steps))
    expect move.plan.waves == replaced(plan.waves, at, Wave(time))
    expect move.plan.planes.map(it => some(legs_of(it)))
      == plan.planes.map(plane => rewaved(plane, wave, time))
    next = (time + (wanted - time).clamp(-5, 5)).clamp(6 * 60, 23 * 60)
    expect move.stopped_by
      == plan.planes.filter(plane => rewaved(plane, wave, next) is none).map(plane => plane.name)
  }
}

fn range_of(first: Int, last: Int) -> List<Int> {
  List.filled_by((last - first) / 5 + 1, at => first + 5 * at)
}

test "any plane can be another model just if that can keep its waves" (seed: u32, model: Model) {
  for plane in any_airline(seed).planes {
    legs = legs_of(plane).map(leg => Leg { ..leg, minutes: model.minutes(leg.from, leg.to) })
    expect scheduling.with_model(plane, model).map(it => it.stops.map(stop => stop.wave))
      == settled(legs).map(_ => plane.stops.map(stop => stop.wave))
  }
}
