# files: python/advisory_code.py
