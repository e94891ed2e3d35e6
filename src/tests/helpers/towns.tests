// The towns that tests on more than one subject begin with, as the lines that set them up.
import ../../town { Town }
import ./console { town_after }

// A town in the usual season.
pub fn summer(script: Str) -> Town { town_after("season 2027-07-01 2027-10-01\n{script}") }

// The clinic needs two crates of tin, and `house` adds a building that needs one.
pub const clinic = """
  season 2027-07-01 2027-10-01
  material tin 10 100 100
  project clinic 9
  stage clinic roof 5 tin=20
  """

pub const house = "project house 5\nstage house roof 5 tin=10"

// The ship has the clinic's two crates, and no room for the house's.
pub const full_ship = "{clinic}\n{house}\nsailing s 2027-07-20 200 250\nload s"

// Each ship has room for one roof, and only the clinic's can wait for the late one.
pub const two_ships = """
  season 2027-07-01 2027-10-01
  material tin 10 100 100
  project clinic 9
  stage clinic roof 5 tin=10
  project house 5
  stage house roof 40 tin=10
  sailing early 2027-07-20 100 100
  sailing late 2027-09-15 100 100
  """

// The hall's lumber is booked, and the shed has no stage yet.
pub const four_crates = """
  season 2027-07-01 2027-10-01
  material lumber 50 100 100
  project hall 9
  stage hall frame 20 lumber=200
  sailing s 2027-07-20 1000 5000
  load s
  project shed 1
  """

// The shed's screws are in town, and the clinic's are in crate 2.
pub const screws_at_sea = """
  season 2027-07-01 2027-10-01
  material tin 40 300 400
  material screws 500 10 10
  stock screws 500
  project clinic 5
  stage clinic roof 10 tin=40 screws=400
  project shed 1
  stage shed roof 2 screws=500
  assign shed screws 500
  sailing aivik 2027-07-20 1000 1000
  load aivik
  """

// The hall needs twelve crates of lumber, which fit on s at this size.
pub const hall = """
  season 2027-07-01 2027-10-01
  material lumber 50 100 2000
  project hall 9
  stage hall frame 20 lumber=600
  sailing s 2027-07-20 10000 50000
  """

// Both buildings can be closed in with 3,910 kg and 7,210 L of crates.
pub const village = """
  season 2027-07-01 2027-10-01
  material lumber 50 1000 2000
  material tin 20 300 400
  material screws 1000 10 10
  material drywall 30 800 500
  project house 1
  stage house frame 30 lumber=100
  stage house roof 10 tin=40 screws=500
  stage house lining 10 drywall=30
  weathertight house roof
  project shed 1
  stage shed frame 5 lumber=50
  stage shed roof 2 tin=20 screws=200
  """

pub fn loaded_village() -> Town {
  town_after("{village}\nsailing aivik 2027-07-20 4500 9000\nload aivik")
}

// The clinic is protected, but has the lowest priority.
pub const three_owners = """
  material tin 20 300 400
  stock tin 40
  project clinic 1
  project house 5
  project shed 2
  assign clinic tin 10
  assign house tin 10
  assign shed tin 10
  protect clinic
  """

// There's tin in town for either building's roof, but not for both.
pub const tin_for_one_roof = """
  season 2027-07-01 2027-10-01
  material screws 500 10 10
  material tin 20 300 400
  project shed 1
  stage shed roof 5 tin=30 screws=100
  project house 2
  stage house roof 5 tin=40 screws=400
  stock tin 50
  """

// The house has its materials in town, and its two stages take the whole season.
pub const month_long_house = """
  season 2027-07-01 2027-07-31
  material nails 100 5 5
  material tin 20 300 400
  stock nails 150
  stock tin 40
  project house 1
  stage house frame 20 nails=100
  stage house roof 10 tin=40 nails=50
  """
