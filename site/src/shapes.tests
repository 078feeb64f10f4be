test "two equal zooms are refused" (zoom: Zoom) { expect Zooms.checked(zoom, zoom) is none }

expect Zooms.checked(5, 3)?.all() == [5, 3] and Zooms.checked(5, none)?.all() == [5]
