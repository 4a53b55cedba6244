import time

// Enough to tell a person which class is meant.
pub data Label { key id: Text, title: Text, day: time.Date, time: time.TimeOfDay }
