# files: legacy/sleeve_calculator.py
