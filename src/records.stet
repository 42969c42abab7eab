// The typed data that a form is decoded to.

import ./formats { Scalar }

pub type Value =
  | blank  // It was shown, and left empty.
  | bool(Bool)
  | single(Scalar)
  | multiple(List<Scalar>)
