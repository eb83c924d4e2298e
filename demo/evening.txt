1 HISTORY evening 2026-12-01T17:00:00Z 2026-12-01T23:00:00Z
2026-12-01T17:00:00Z lux 12
2026-12-01T18:00:00Z motion on
2026-12-01T18:00:40Z motion off
2026-12-01T18:04:00Z motion on
2026-12-01T18:04:30Z motion off
END

2 RULES today
zone Europe/London
device lamp off
device heating 20

rule hall-on
  when motion is on
  if lux < 30
  set lamp on

rule hall-off
  when motion is off
  wait 5m
  if motion is off
  set lamp off

rule night
  when time is 22:00
  set heating 16
END

3 RULES thrifty
device lamp off
device heating 20

rule hall-on
  when motion is on
  if lux < 30
  set lamp on

rule hall-off
  when motion is off
  wait 2m  # instead of five
  if motion is off
  set lamp off

rule nobody-about
  when lamp is off
  wait 1h
  if lamp is off
  set heating 16
END
