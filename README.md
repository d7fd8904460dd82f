# markers
A Stet package that merges crowded map pins into counted badges at each zoom level.
