# files: legacy/slang_tree.py
