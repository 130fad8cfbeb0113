read 7202604899, Report { live_objects: 489601, live_bytes: 50716536, freed_bytes: 815248, hot_bytes: 384648, lines_before: 27749, lines_after: 22627 }
read 7224942500, Report { live_objects: 489601, live_bytes: 50717304, freed_bytes: 817456, hot_bytes: 383360, lines_before: 22985, lines_after: 22738 }
read 7192213049, Report { live_objects: 489601, live_bytes: 50711832, freed_bytes: 826352, hot_bytes: 369488, lines_before: 23051, lines_after: 22787 }
read 7175216642, Report { live_objects: 489601, live_bytes: 50709184, freed_bytes: 824224, hot_bytes: 604608, lines_before: 22975, lines_after: 22768 }
read 7198711428, Report { live_objects: 489601, live_bytes: 50708640, freed_bytes: 823224, hot_bytes: 582816, lines_before: 22523, lines_after: 22275 }
read 7200780106, Report { live_objects: 489601, live_bytes: 50701216, freed_bytes: 823976, hot_bytes: 575624, lines_before: 22618, lines_after: 22380 }
read 7183832243, Report { live_objects: 489601, live_bytes: 50708080, freed_bytes: 815760, hot_bytes: 631616, lines_before: 22727, lines_after: 22463 }
read 7189917868, Report { live_objects: 489601, live_bytes: 50702352, freed_bytes: 826816, hot_bytes: 587504, lines_before: 22574, lines_after: 22230 }
read 7185212457, Report { live_objects: 489601, live_bytes: 50705192, freed_bytes: 818752, hot_bytes: 591448, lines_before: 22530, lines_after: 22224 }
read 7193420658, Report { live_objects: 489601, live_bytes: 50703064, freed_bytes: 827656, hot_bytes: 672888, lines_before: 22800, lines_after: 22451 }
