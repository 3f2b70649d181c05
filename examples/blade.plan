# A blade from the port to Windy Rigg wind farm.
place port bay=120
leg dock-road drive=45m
place roundabout
leg bypass drive=2h
place truck-stop bay=75
leg river-bridge drive=1h30m
place quarry-yard bay=90
leg moor-road drive=3h
place windy-rigg bay=150

survey lowland-survey legs=dock-road,bypass,river-bridge lifetime=60d lead=3d
permit lowland-permit legs=dock-road,bypass,river-bridge lifetime=28d lead=5d needs=lowland-survey
notice bridge-notice legs=river-bridge lifetime=7d lead=2d needs=lowland-permit

survey moor-survey legs=moor-road lifetime=30d lead=2d
permit moor-permit legs=moor-road lifetime=14d lead=4d needs=moor-survey
escort police-escort legs=moor-road lifetime=12h lead=1d needs=moor-permit
