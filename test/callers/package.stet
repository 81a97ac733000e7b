// These are users' programs, which import `you/series`, so the package's own checks can't build
// them. This file makes those checks skip the folder.
stet 55
