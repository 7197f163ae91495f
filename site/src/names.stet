// What the page calls the sinkholes and springs, from west to east.
import ./rules/channel { Link }

const sinkholes: List<Text> = ["A", "B", "C", "D", "E", "F"]
const springs: List<Text> = ["Willow", "Otter", "Mill", "Heron", "Trout"]

pub fn sinkhole(number: Size) -> Text { sinkholes[number] }
pub fn spring(number: Size) -> Text { springs[number] }
pub fn link(ends: Link) -> Text { "{sinkhole(ends.sinkhole)} to {spring(ends.spring)}" }
pub fn junction(number: Size) -> Text { "{spring(number)}'s junction" }
