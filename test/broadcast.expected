read 7202604899, Report { live_objects: 489601, live_bytes: 50716536, freed_bytes: 815248, hot_bytes: 384648, lines_before: 27749, lines_after: 22722 }
read 7224942500, Report { live_objects: 489601, live_bytes: 50717304, freed_bytes: 817456, hot_bytes: 383360, lines_before: 23021, lines_after: 22725 }
read 7192213049, Report { live_objects: 489601, live_bytes: 50711832, freed_bytes: 826352, hot_bytes: 369488, lines_before: 22994, lines_after: 22736 }
read 7175216642, Report { live_objects: 489601, live_bytes: 50709184, freed_bytes: 824224, hot_bytes: 604608, lines_before: 23006, lines_after: 22780 }
read 7198711428, Report { live_objects: 489601, live_bytes: 50708640, freed_bytes: 823224, hot_bytes: 582816, lines_before: 22439, lines_after: 22265 }
read 7200780106, Report { live_objects: 489601, live_bytes: 50701216, freed_bytes: 823976, hot_bytes: 575624, lines_before: 22555, lines_after: 22267 }
read 7183832243, Report { live_objects: 489601, live_bytes: 50708080, freed_bytes: 815760, hot_bytes: 631616, lines_before: 22813, lines_after: 22460 }
read 7189917868, Report { live_objects: 489601, live_bytes: 50702352, freed_bytes: 826816, hot_bytes: 587504, lines_before: 22539, lines_after: 22320 }
read 7185212457, Report { live_objects: 489601, live_bytes: 50705192, freed_bytes: 818752, hot_bytes: 591448, lines_before: 22478, lines_after: 22210 }
read 7193420658, Report { live_objects: 489601, live_bytes: 50703064, freed_bytes: 827656, hot_bytes: 672888, lines_before: 22715, lines_after: 22458 }
