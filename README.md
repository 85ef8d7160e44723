# manyplaces
Announces an event or a series to people in several time zones.
