// Places and distances. The earth is taken to be flat over the length of a street.

pub type Latitude = F64 where -90.0 <= it <= 90.0
pub type Longitude = F64 where -180.0 <= it <= 180.0
pub data Point { latitude: Latitude, longitude: Longitude }
