// Why a circuit is refused only if some real parts break a rule.
part of request

proof fn guarantee_covers(request: Request, circuit: Circuit, error: Fraction, value: Rational) {
  require request.guarantees(circuit, error), can_read(circuit, request.temperatures, value)

  spec target = request.target.value().value()
  claim value.is_near(target, error.value())

  slack = target.times(error.value())
  bounds.reading_is_between(
    circuit,
    request.temperatures,
    value,
    target.minus(slack),
    target.plus(slack),
  )
}
