# files: legacy/door_register.py
