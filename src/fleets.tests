// Files of records, for the tests that run the whole command.

const reports = embed "reports/"

// The whole report that the fleet of this name gets with no options.
pub fn saved_report(name: Str) -> Text {
  file = reports.first_where(file => file.0 == "{name}.txt") else panic("it's in reports/")
  file.1.utf8_lossy()
}

// README.md's example, whose risk rises with age.
pub const pumps: [u8] = embed "../examples/pumps.csv"

pub const wearing = """
  status,age,last_ok
  failed,600,
  failed,850,
  failed,1000,
  failed,1150,
  failed,1400,
  running,300,
  running,700,

  """

// Risk rises steeply.
pub const five_failures =
  "status,age\nfailed,900\nfailed,950\nfailed,1000\nfailed,1050\nfailed,1100\n"

// Risk rises more steeply still. It has a byte-order mark, CR LF, and stray spaces and capitals.
pub const from_a_spreadsheet = "\u{feff}Pump, Age ,STATUS\r\n\"P1, north\", 985 , Failed\r\n"
  + "P2,1e3,FAILED\r\n,,\r\nP3,1012,failed\r\nP4,400,Running\r\nP5,650,Removed"

// These are too few to show a change in risk.
pub const two_failures = "status,age,last_ok\nfailed,900,\nfailed,2500,\nrunning,4000,\n"
pub const none_in_service = two_failures.replace("running", "removed")

pub const falling_risk = """
  status,age,last_ok
  failed,5,
  failed,20,
  failed,60,
  failed,150,
  failed,400,
  failed,1300,
  failed,4200,
  running,0,
  running,30,
  running,2500,
  running,6000,
  removed,9000,

  """

// Risk falls among the young parts, but the 15 that got older all wore out.
pub fn mostly_young() -> Text {
  var input = "status,age\n"
  for i in 1..=100 { input.add("failed,{F64(i * i) / 25.0}\n") }
  input.add("running,400\n".repeat(1000))
  for age in 1000..=1028 by 2 { input.add("failed,{age}\n") }
  input
}

// The next four only hint at wear: their Weibull fits rise, on too little evidence to be used.
pub const hinting = """
  status,age,last_ok
  failed,3000,
  failed,5000,
  failed,9000,
  running,4000,
  running,2000,
  running,7000,
  running,8500,

  """

pub const hinting_with_one_removed = hinting.replace("running,8500", "removed,8500")

pub const hinting_when_inspected = """
  status,age,last_ok
  failed,2500,
  failed,6100,
  found_dead,6000,4000
  found_dead,3000,0
  running,1500,
  running,5200,
  running,7000,
  running,9000,

  """

pub const young_and_hinting =
  "status,age\nfailed,300\nfailed,400\nfailed,450\n" + "running,500\n".repeat(47)

// Older parts were found dead no more often, so there's no Weibull fit.
pub const only_young_found_dead = """
  status,age,last_ok
  found_dead,400,0
  found_dead,900,0
  running,1200,
  running,2000,
  running,2600,

  """

// In the next three, no part outlived a failure.
pub const sudden_wear_out = "status,age,last_ok\n" + "found_dead,1000,900\n".repeat(50)
pub const one_late_failure = "status,age,last_ok\nfailed,1000,\nrunning,300,\nrunning,800,\n"

pub const one_window =
  "status,age,last_ok\n" + "found_dead,1000,900\n".repeat(3) + "running,850,\nrunning,880,\n"
