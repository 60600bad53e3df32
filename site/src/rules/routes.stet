// A winning route for every round. Each row is a cut, which runs from the frame to the frame.
import ./point { Point }

pub type Route = List<List<Point>>

pub const little_pewter_upset: Route = [
  [Point(100, 2), Point(17, -19), Point(8, -100)],
  [Point(-64, -77), Point(-16, 1), Point(-63, 78)],
]

pub const little_pewter_fair: Route = [
  [Point(96, -27), Point(31, -14), Point(-27, -96)],
  [Point(-59, -81), Point(-2, 9), Point(32, 95)],
]

pub const conga_cross_upset: Route = [
  [Point(-99, 15), Point(-18, 7), Point(99, -12)],
  [Point(100, 4), Point(13, 37), Point(24, 97)],
]

pub const conga_cross_fair: Route = [
  [Point(-17, -99), Point(-25, 38), Point(-45, 89)],
  [Point(20, 98), Point(17, 48), Point(99, -10)],
]

pub const bunbury_upset: Route = [
  [Point(-67, -74), Point(-56, -41), Point(62, 79)],
  [Point(100, 8), Point(-33, -13), Point(-43, 31), Point(-88, 48)],
]

pub const bunbury_fair: Route = [
  [Point(47, -88), Point(8, 30), Point(-52, 85)],
  [Point(-99, 15), Point(-9, -19), Point(100, 8)],
]

pub const coldharbour_upset: Route = [
  [Point(73, -69), Point(-3, -65), Point(-97, 24)],
  [Point(-98, 18), Point(-1, -30), Point(60, 80)],
  [Point(99, 17), Point(51, -3), Point(-32, 10), Point(-35, 94)],
]

pub const coldharbour_fair: Route = [
  [Point(-67, -75), Point(-32, -52), Point(7, -27), Point(10, 99)],
  [Point(45, 89), Point(26, 25), Point(97, -25)],
  [Point(66, -75), Point(-40, -16), Point(-30, 58), Point(-40, 92)],
]

pub const whirligig_upset: Route = [
  [Point(81, -58), Point(19, -5), Point(-17, 23), Point(-98, 22)],
  [Point(-56, -83), Point(2, 9), Point(-39, 92)],
  [Point(-40, 92), Point(-14, 48), Point(45, 36), Point(97, 23)],
]

pub const whirligig_fair: Route = [
  [Point(17, -98), Point(9, -11), Point(62, 79)],
  [Point(23, 97), Point(13, 57), Point(-40, 20), Point(-99, 16)],
  [Point(-100, 6), Point(-22, -22), Point(19, -18), Point(86, -50)],
]

pub const great_tracery_upset: Route = [
  [Point(39, -92), Point(7, -43), Point(71, 34), Point(74, 67)],
  [Point(80, 60), Point(-4, 29), Point(-97, -23)],
  [Point(-91, 42), Point(-32, 23), Point(-30, -5), Point(-68, -73)],
  [Point(-71, -71), Point(25, -17), Point(84, -54)],
]

pub const great_tracery_fair: Route = [
  [Point(84, -54), Point(-18, 6), Point(-84, 55)],
  [Point(-82, 58), Point(-56, -46), Point(-72, -70)],
  [Point(-70, -71), Point(61, 8), Point(100, 2)],
  [Point(17, -99), Point(12, 33), Point(-6, 100)],
]
