// The part of a replay that a call reports on. The rules run in full, whatever it is.
import ./history { History }
import ./rules { RuleSet }
import ./words { invalid, parse_name, parse_time }

// What follows a call's three names, before it's checked against the uploads.
pub data Options {
  devices: Set<Text>? = none,
  from: Moment? = none,
  to: Moment? = none,
  by_day: Bool = false,
}

pub fn parse_options(parts: [Text]) -> Options {
  var options = Options {}, given = Set<Text>()
  for part in parts {
    (name, value) = part.cut('=')
    match (name, value) {
      ("device", some(names)) => options.devices = Set.of(names.split(',').list().map(parse_name))
      ("from", some(time)) => options.from = parse_time(time)
      ("to", some(time)) => options.to = parse_time(time)
      ("by", some("day")) => options.by_day = true
      else => fail invalid("an option is device=name,name or from=time or to=time or by=day")
    }

    if not given.add(name) { fail invalid("the option {name} is given twice") }
  }

  options
}

// The window includes `from`, but not `to`.
pub type Scope {
  pub readonly from: Moment,
  pub readonly to: Moment,
  pub readonly by_day: Bool,
  devices: Set<Text>?,  // none for all of them
}
  claim @from < @to

pub fn Scope.new(options: Options, recorded: History, current: RuleSet, draft: RuleSet) -> Scope {
  claim if succeeds { recorded.start <= result.from and result.to <= recorded.end }
  claim if succeeds {
    result.from == (options.from else recorded.start)
      and result.to == (options.to else recorded.end)
  }

  claim if succeeds {
    every device: Text {
      result.has(device) == (options.devices?.has(device) else true)
    }
  }

  (from, to) = (options.from else recorded.start, options.to else recorded.end)
  if from < recorded.start or to > recorded.end {
    fail invalid("the window reaches outside the history's period")
  }

  if from >= to { fail invalid("the window has to start before it ends") }
  if options.devices is some(devices) {
    for device in devices {
      if not current.devices.has(device) and not draft.devices.has(device) {
        fail invalid("neither rule set has a device called {device}")
      }
    }
  }

  Scope { from, to, by_day: options.by_day, devices: options.devices }
}

pub fn Scope.has(self, device: Str) -> Bool { @devices?.has(device) else true }
