// Snapshots that several files of tests upload.

// The first two objects clash, and the third is due by epoch 2 when `max_age` is 3.
pub const sample_snapshot = """
  start,end,tag,age
  0x1000,0x1040,3,0
  0x1040,0x1060,3,0
  0x1060,0x10c0,7,1
  0x2000,0x2030,15,0
  """

pub const two_objects = "start,end,tag,age\n0,64,1,0\n64,128,2,0\n"

pub const three_objects = "start,end,tag,age\n0,60,1,0\n100,160,1,0\n200,260,1,0\n"

pub const five_objects = """
  start,end,tag,age
  0,30,1,0
  100,130,1,0
  200,220,1,0
  300,320,1,0
  400,420,1,0
  """

// The second object is pinned. It's also far larger than the others, and overdue.
pub const pinned_snapshot = """
  start,end,tag,age,pinned
  0,64,3,0,0
  4096,1052672,9,50,1
  2097152,2097184,5,1,
  """
