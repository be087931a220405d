// Keeps every delegation's packages. They go in, and never come out again, even for their owner.
import server/store
import ../terms { Name }
import ./packages { Packages }

data Filing { packages: Packages }

pub type Vault { filings: store.Table<Name, Filing> = store.Table() }

pub Vault is store.Tables

pub fn Vault.new() -> Vault { Vault {} }

pub fn Vault.package_count(self, name: Name) -> Size { @filings.get(name)?.packages.size else 0 }

// Replaces a delegation's packages.
pub fn Vault.submit(edit self, name: Name, packages: Packages) {
  @filings.put(name, Filing { packages })
}
