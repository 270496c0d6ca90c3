// A simulated heap whose collector frees a plug-in's types, code and globals as one unit once
// nothing uses them, and explains what keeps a retired version loaded.

pub module
