import ./grids { Layout }
import ./remez

test "a scan finds the reading that the audit does" {
  curve = sensor.reference_curve()
  layout = Layout { input: :narrow, narrow_stages: 5, last_rounding: :nearest }
  routine = grids.round(remez.fit(9, sensor.celsius).coefficients, layout) else panic("refused")
  expect accuracy.audit(routine, curve) is some(worst)
    and worst_readings(routine, curve).has(worst.reading)
}
