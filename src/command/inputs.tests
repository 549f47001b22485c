// Boards that several of the command's tests share.

pub const two_pads = "pad U1.1 top 0,0 1\npad U2.1 top 5,0 1\n"

// Two loose scraps are left between the ends of the track.
pub const rotted_track = """
  pad A1 top 0,0 1
  pad A2 top 20,0 1
  line top 0,0 4,0 0.4
  line top 5,0 9,0 0.4
  line top 10,0 15,0 0.4
  line top 16,0 20,0 0.4
  net D0 A1 A2
  """

// D0's pieces overlap on opposite sides, and the alternative across its crack crosses E's bridge.
pub const crack_beside_net_e = """
  pad A top 0,0 1.6
  line top 0,0 8,0 0.4
  line top 12,0 20,0 20,5 0.4
  hole 20,5 0.8
  line bottom 20,5 5,5 5,-5 0.4
  pad B bottom 5,-5 1.6
  pad E1 top 10,-3 1
  pad E2 top 10,3 1
  net D0 A B
  net E E1 E2
  """
