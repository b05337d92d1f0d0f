180 180 180
