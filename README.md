# undistort

A Stet package that turns the distorted pixel positions of a calibrated camera into ideal ones.
