# Merchant Descriptor Splitter

A command that separates card purchase descriptions into intermediary, merchant, branch and town, and matches them to a rewards program's partners.
