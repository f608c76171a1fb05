# explorer
A Stet package that wanders through an interactive program by its offered actions, and maps its screens.
