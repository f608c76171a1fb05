// Wanders through an interactive program by its offered actions, and maps its screens.

pub module
