# files: legacy/rotation.py
