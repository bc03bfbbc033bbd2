// Records a fog simulation's photon events compactly, and plays them back.

pub module
