# Each line is a setting and its options. Mark a setting (slow) if changing it takes a while.
Language (slow): English, French, German, Japanese
Controller: Keyboard, Gamepad, Wheel
Display mode: Fullscreen, Windowed, Handheld
Saved game (slow): New game, Mid-career, Completed
Subtitles: On, Off

# Two options that can't be used together. Write `Setting = Option` if two settings share a name.
never: Wheel, Handheld
never: Keyboard, Handheld
never: Japanese, Subtitles = Off
