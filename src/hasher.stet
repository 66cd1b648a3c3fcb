// SHA-256 with a record of its input, so that a claim can say which bytes a digest is of.
import sha256 { Sha256 }

pub type Digest = [u8; 32]

// std's proofs stop at this many bytes, which is more than a source may have.
const max_input = (1 << 60) - 1

pub type Hasher { state: Sha256, pub readonly input: ProofOnly<List<u8>> }
  claim if @input.size <= max_input { @state.has_input(@input) }

pub fn Hasher.new() -> Hasher {
  claim result.input == []

  Hasher { state: Sha256.new(), input: proof_only([]) }
}

pub fn Hasher.add(edit self, bytes: [u8]) {
  claim @input == old @input + bytes

  @state.add(bytes)
  @input = proof_only(@input + bytes)
}

pub fn Hasher.digest(self) -> Digest {
  claim if @input.size <= max_input { result == sha256.sha256_of(@input) }

  @state.digest()
}
