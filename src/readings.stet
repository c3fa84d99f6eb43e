// One crew's measurement at a station, and how it's judged.
import bytes { Bytes }
import ./names { Name }

// A pipe is protected at this potential against copper sulfate, or at any that's more negative.
const criterion = -850

// Adding an electrode's offset to its reading gives the potential against copper sulfate.
pub table Electrode | offset: Int {
  cse               | 0    // copper/copper sulfate
  sce               | -70  // saturated calomel
  ssc               | -50  // silver/silver chloride, in seawater
  zinc              | -1100
}

// This is far more than any real pipe-to-soil potential. An Int would make a Reading larger.
pub type Millivolts = i32 where -100_000 <= it <= 100_000

pub data Reading { crew: Name, electrode: Electrode, potential: Millivolts }
pub Reading is Bytes

// Returns the potential against copper sulfate, in millivolts.
pub fn Reading.converted(self) -> Int {
  claim result == match @electrode {
    :cse => @potential
    :sce => @potential - 70
    :ssc => @potential - 50
    :zinc => @potential - 1100
  }

  @potential + @electrode.offset
}

pub fn Reading.passes(self) -> Bool {
  // This is the criterion as a crew knows it, for what each electrode's meter shows.
  claim result == match @electrode {
    :cse => @potential <= -850
    :sce => @potential <= -780
    :ssc => @potential <= -800
    :zinc => @potential <= 250
  }

  // The verdict agrees with the converted potential that's shown beside it.
  claim result == (@converted() <= -850)

  @converted() <= criterion
}
