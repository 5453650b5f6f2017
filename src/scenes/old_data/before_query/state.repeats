·-┬9Щ≤Z-╕6╜*┌э╨n╧≤;╞Юло│Н╚Tч╚≥Ы(у