# tow
Follows a chain of hinged trailers behind a leading path.
