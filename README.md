# xattr
A Stet package that attaches named values to the files of a simulated volume.
