# standings
A Stet package that keeps members in order of score, with tie-aware ranks.
