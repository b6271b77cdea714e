# files: legacy/workforce.py
