# Sounds Across Sister Languages
A terminal table for aligning related words sound by sound, gathering their regular correspondences and testing proposed ancestral sounds against every row.
