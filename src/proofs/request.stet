// Why a circuit is refused only if some real parts break a rule.
part of request

proof fn guarantee_covers(request: Request, circuit: Circuit, error: Fraction, value: Rational) {
  require request.guarantees(circuit, error), can_read(circuit, request.temperatures, value)

  spec target = request.target.value().value()
  claim value.is_near(target, error.value())

  slack = target.times(error.value())
  bounds.reading_is_between(
    circuit,
    request.temperatures,
    value,
    target.minus(slack),
    target.plus(slack),
  )
}

proof fn safety_covers(request: Request, circuit: Circuit, load: Load, heat: Heat) {
  require request.is_safe(circuit), request.load == load
  require can_happen(heat, circuit.whole(), load, request.temperatures)
  claim heat.keeps_rating()
}

proof fn total_covers(request: Request, circuit: Circuit, limits: Bounds, ohms: Rational) {
  require request.keeps_total(circuit), request.target is :ratio(_, some(own)) and own == limits
  require can_have_ohms(circuit.whole(), request.temperatures, ohms)
  claim limits.holds(ohms)

  bounds.reading_is_between(
    :resistor(circuit.whole()),
    request.temperatures,
    ohms,
    limits.low.value(),
    limits.high.value(),
  )
}
